// Takes drawn actions on both the server and a plain model of it, and compares the two.
import json
import server/scenarios { power_loss, start, TestClient }
import ../main { with_server }
import ./helpers { design_of, join, niche, stock_catalog, submit, tile }

with scenarios

type Member = ann | bo
type DesignName = first | second
type Pick = Int where 0 <= it <= 3

// A Pick chooses among all the halls that were ever submitted, including others' and deleted ones.
type Action =
  | submit(Member)
  | revise(Member, Pick)
  | delete(Member, Pick)
  | save_design(Member, Pick, DesignName)
  | delete_design(Member, Pick, DesignName)
  | leave_and_rejoin(Member)
  | remove_and_rejoin(Member)
  | admit(Member)
  | set_acoustician(Member, Bool)
  | set_protected(Member, Bool)
  | lose_power

type Actions = List<Action> where it.size <= 12

// A deleted hall has no owner.
data ModelHall { path: Text, owner: Member?, name: Text, has_design: [Bool; 2] = [false, false] }

type Model {
  clients: List<TestClient>,
  halls: List<ModelHall> = [],
  is_admitted: [Bool; 2] = [false, false],
  is_acoustician: [Bool; 2] = [false, false],
  is_plaster_protected: Bool = false,
}

// Takes the action on both the server and the model. `name` is new each time.
fn Model.act(edit self, ayse: TestClient, action: Action, name: Str) {
  match action {
    :submit(member) => {
      reply = @clients[Int(member)].post("/halls", niche(name))
      expect reply.status() == if @is_admitted[Int(member)] { 201 } else { 403 }
      if reply.status() == 201 {
        @halls.push(ModelHall { path: "/halls/{reply.text_at("id")}", owner: member, name })
      }
    }
    :revise(member, pick) => {
      at = pick % @halls.size
      status = @clients[Int(member)].put(@halls[at].path, niche(name)).status()
      expect status == if @halls[at].owner == member { 200 } else { 404 }
      if status == 200 { @halls[at].name = name }
    }
    :delete(member, pick) => {
      at = pick % @halls.size
      status = @clients[Int(member)].delete(@halls[at].path).status()
      expect status == if @halls[at].owner == member { 204 } else { 404 }
      if status == 204 { @halls[at].owner = none }
    }
    :save_design(member, pick, design) => {
      edit hall = @halls[pick % @halls.size]
      reply = @clients[Int(member)].put("{hall.path}/designs/{design}", design_of([]))
      expect reply.status() == match (hall.owner == member, hall.has_design[Int(design)]) {
        (false, _) => 404
        (true, false) => 201
        (true, true) => 200
      }

      if hall.owner == member { hall.has_design[Int(design)] = true }
    }
    :delete_design(member, pick, design) => {
      edit hall = @halls[pick % @halls.size]
      status = @clients[Int(member)].delete("{hall.path}/designs/{design}").status()
      expect status == if hall.owner == member and hall.has_design[Int(design)] { 204 } else { 404 }
      if status == 204 { hall.has_design[Int(design)] = false }
    }
    :leave_and_rejoin(member) | :remove_and_rejoin(member) => {
      if action is :leave_and_rejoin(_) {
        expect @clients[Int(member)].delete("/me").status() == 204
      } else {
        expect ayse.delete("/members/{member.name}").status() == 204
      }

      @clients[Int(member)] = join(member.name)
      @is_admitted[Int(member)] = false
      @is_acoustician[Int(member)] = false
      for edit hall in @halls {
        if hall.owner == member { hall.owner = none }
      }
    }
    :admit(member) => {
      expect ayse.put("/architects/{member.name}", "").status() == 204
      @is_admitted[Int(member)] = true
    }
    :set_acoustician(member, is_appointed) => {
      method = if is_appointed { "PUT" } else { "DELETE" }
      expect ayse.call(method, "/acousticians/{member.name}", "").status() == 204
      @is_acoustician[Int(member)] = is_appointed
      if is_appointed { @is_admitted[Int(member)] = true }
    }
    :set_protected(member, is_protected) => {
      entry = tile.replace("true", "{is_protected}")
      status = @clients[Int(member)].put("/catalog/plaster", entry).status()
      expect status == if @is_acoustician[Int(member)] { 200 } else { 403 }
      if status == 200 { @is_plaster_protected = is_protected }
    }
    :lose_power => {
      power_loss()
      start([])
    }
  }
}

fn Model.expect_to_match(self, ayse: TestClient, member: Member) {
  status = match (@is_acoustician[Int(member)], @is_admitted[Int(member)]) {
    (true, _) => "acoustician"
    (false, true) => "architect"
    (false, false) => "waiting"
  }

  item = json.object().put("name", member.name).put("status", status).finish()
  expect ayse.get("/members").body.contains(item)

  client = @clients[Int(member)]
  own = @halls.filter(hall => hall.owner == member)
  listed = client.get("/halls")
  expect listed.int_at("items.size") == own.size
  for at, hall in own { expect listed.text_at("items.{at}.name") == hall.name }

  for hall in @halls {
    (estimate, designs) = (client.get("{hall.path}/estimate"), client.get("{hall.path}/designs"))
    if hall.owner == member {
      expect estimate.text_at("surfaces.2.name") == hall.name
      expect estimate.json_at("surfaces.2.protected") == "{@is_plaster_protected}"

      names = DesignName.all.filter(design => hall.has_design[Int(design)])
      expect designs.int_at("items.size") == names.size
      for at, design in names { expect designs.text_at("items.{at}.name") == design.name }
    } else {
      expect estimate.status() == 404 and designs.status() == 404
    }
  }
}

test "the server agrees with a plain list of halls and roles" (actions: Actions) {
  set_time_limit(5m)
  with_server(() => {
    ayse = stock_catalog()
    var model = Model { clients: Member.all.map(member => join(member.name)) }
    for step, action in [Action.admit(:ann), :admit(:bo), :submit(:ann)] + actions + [:lose_power] {
      model.act(ayse, action, "hall {step}")
      for member in Member.all { model.expect_to_match(ayse, member) }
    }
  })
}
