// Changing materials and their rules, now or by a plan.
import calls { Edit, ExportCall, Seen }
import server/scenarios { TestClient }
import ../../share/chutes { Chute }
import ../materials { Details, Material }
import ../plans
import ../state { Name, Note }
import ../tubs
import ./clock { march }
import ./plant { tub }

pub fn listed(client: TestClient, id: Str) -> Material {
  all = client.send(Server.materials.list())
  all.first_where(material => material.id == id) else panic("not listed")
}

pub fn rename(lead: TestClient, id: Str, name: Name) {
  was = listed(lead, id).details
  _ = lead.send(Server.materials.update(id, Edit.of(was, Details { ..was, name })))
}

// Makes the call that would send a material to `chute`, as the client sees it now.
pub fn rule_change(client: TestClient, id: Str, chute: Chute) -> ExportCall<()> {
  Server.materials.change_rule(Seen.of(listed(client, id)), chute, "")
}

pub fn send_to(client: TestClient, id: Str, chute: Chute) {
  client.send(rule_change(client, id, chute))
}

// Makes the call that would set a material's plan, as the client sees it now.
pub fn planning(
  client: TestClient,
  id: Str,
  chute: Chute,
  at: Moment,
  reason: Note = "",
) -> ExportCall<()> {
  Server.plans.set(Seen.of(listed(client, id)), chute, at, reason)
}

// "The plan" sends Black tray from Rigid plastics to Residue at 06:00 on 8 March.
pub fn make_the_plan(client: TestClient) {
  client.send(planning(client, "black_tray", :residue, march(8), "New buyer"))
}

// Makes the call that would cancel Black tray's plan.
pub fn cancellation(client: TestClient) -> ExportCall<()> {
  Server.plans.cancel(Seen.of(listed(client, "black_tray")))
}

// Renames Black tray to Dark tray, and makes it the first of two pieces in tub 5.
pub fn rename_and_repack(lead: TestClient) {
  rename(lead, "black_tray", "Dark tray")
  was = tub(lead, 5).details
  repacked = tubs.Details { ..was, contents: ["black_tray", "jam_jar"] }
  _ = lead.send(Server.tubs.update(5, Edit.of(was, repacked)))
}
