// The kinds of caller. A handler's first parameter is one of these, and access.stet says which rows
// each may reach.
part signing_in

import error
import json { Json }
import keys
import sql { Row }
import server/auth
import server/db { Tx }
import server/http { SignedIn }
import server/verbs { NoDatabase }
import ./access

// An approver is an engineer who may also decide on requests. An officer does neither.
pub type Kind = engineer | approver | officer
pub Kind is Json
pub Kind is Row

// The library knows a caller's kind by a number. These aren't ranks, so each is tested exactly.
fn Kind.number(self) -> Int { Int(self) }

const operator_number = Kind.all.size

// Who signed in, and with which of the stored tokens. The operator's isn't one of those.
pub type Account { name: Text, token_hash: [u8; 32]? }

// Whoever runs the service. They add people, hand out tokens and lock people out, and nothing else.
pub check Operator {}

// What history calls them. No person's name has a parenthesis.
pub const operator_name: Str = "(operator)"

pub Operator is verbs.Caller<Account> {
  checks = ["operator"]
  fn admit(take by: SignedIn<Account>, _given: (), edit _tx: NoDatabase) -> Operator {
    if by.role != operator_number { fail error.forbidden("only the operator may do that") }
    Operator {}
  }
}

// Anyone who's signed in, apart from the operator.
pub check Person { pub name: Text, pub kind: Kind, token_hash: [u8; 32]? }

pub Person is verbs.Caller<Account> {
  checks = ["person"]
  fn admit(take by: SignedIn<Account>, _given: (), edit _tx: NoDatabase) -> Person {
    person_among(by, Kind.all, "the operator only manages people")
  }
}

// Someone who may hold a role, which includes approvers.
pub check Engineer { pub person: Person }

pub Engineer is verbs.Caller<Account> {
  checks = ["person", "not an officer"]
  fn admit(take by: SignedIn<Account>, _given: (), edit _tx: NoDatabase) -> Engineer {
    Engineer { person: person_among(by, [:engineer, :approver], "only an engineer may do that") }
  }
}

pub check Approver { pub person: Person }

pub Approver is verbs.Caller<Account> {
  checks = ["person", "not an engineer", "not an officer"]
  fn admit(take by: SignedIn<Account>, _given: (), edit _tx: NoDatabase) -> Approver {
    Approver { person: person_among(by, [:approver], "only an approver may do that") }
  }
}

pub check Officer { pub person: Person }

pub Officer is verbs.Caller<Account> {
  checks = ["person", "not an engineer", "not an approver"]
  fn admit(take by: SignedIn<Account>, _given: (), edit _tx: NoDatabase) -> Officer {
    Officer { person: person_among(by, [:officer], "only an officer may do that") }
  }
}

fn person_among(by: SignedIn<Account>, allowed: [Kind], take refusal: error.Sentence) -> Person {
  kind = allowed.first_where(each_kind => each_kind.number() == by.role)
    else fail error.forbidden(refusal)
  Person { name: by.id.name, kind, token_hash: by.id.token_hash }
}
