// Reading the history.
import server/scenarios { TestClient }
import ../history { Entry }
import ../state { Action }

// Gives the history's entries, or just those of one kind, oldest first.
pub fn events(client: TestClient, only: Action? = none) -> List<Entry> {
  entries = client.send(Server.history.recent()).reversed()
  entries.filter(entry => only is none or entry.action == only)
}
