// Reading the history.
import server/scenarios { TestClient }
import ../history

// Gives who made each of the history's returns.
pub fn returners(client: TestClient) -> List<Text> {
  client.send(Server.history.recent()).filter(it => it.action == "Returned").map(it => it.person)
}

pub fn rule_changes(client: TestClient) -> List<(Text, Moment, Text)> {
  client.send(Server.history.recent())
    .filter(entry => entry.action == "Rule changed")
    .map(entry => (entry.person, entry.at, entry.detail))
}
