// Who may do what. Every route that touches the register or a document takes an Officer or a
// Counsel.
import error
import server/http { SignedIn }
import server/verbs

// `rank` is the role that server/members stores. An admin outranks the others in order to manage
// their accounts, but doesn't see the evidence.
pub table Role | rank: Int {
  officer      | 1
  counsel      | 2
  admin        | 3
}

pub fn is_counsel(rank: Int) -> Bool { rank == Role.counsel.rank }

pub fn handles_evidence(rank: Int) -> Bool { rank == Role.officer.rank or is_counsel(rank) }

// An officer, or counsel, who may do all that an officer does.
pub check Officer { pub readonly caller: SignedIn<Text> }

pub Officer is verbs.Caller<Text> {
  checks = ["officer or counsel"]

  fn admit(take by: SignedIn<Text>, _given: (), edit _tx: verbs.NoDatabase) -> Officer {
    if not handles_evidence(by.role) { fail error.forbidden("This is for officers and counsel.") }
    Officer { caller: by }
  }
}

pub check Counsel { pub readonly caller: SignedIn<Text> }

pub Counsel is verbs.Caller<Text> {
  checks = ["counsel"]

  fn admit(take by: SignedIn<Text>, _given: (), edit _tx: verbs.NoDatabase) -> Counsel {
    if not is_counsel(by.role) { fail error.forbidden("This is for counsel.") }
    Counsel { caller: by }
  }
}
