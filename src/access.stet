// Who may see what. The center sees every ship, and an agent sees only their own.
import server/http { SignedIn }
import ./state { center_role, Entry }

pub fn may_see(caller: SignedIn<Text>, entry: Entry) -> Bool {
  caller.role >= center_role or caller.id == entry.agent_id
}
