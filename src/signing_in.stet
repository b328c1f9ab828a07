// Signing in by token, and keeping a token from ending while a change relies on it.
part of callers

// The operator isn't a person, and no person's name has a colon.
const operator_id: Str = "setting:operator"

// The operator's token is a setting. Every other is stored, as its hash.
pub fn sign_in(request: http.SignInRequest, operator_token: keys.Key) -> auth.SignIn<Account> {
  // Wait for the body, or a caller could hold that back until their token had been removed.
  if request.with_body() is none { return :down }

  proof = auth.verify_key("OPERATOR_TOKEN", request.bearer(), operator_token) catch e {
    return auth.key_unavailable(e)
  }

  if proof is not none {
    return auth.by_proof_lookup_with_id(
      proof,
      _ => :found(Account { name: operator_id, token_hash: none }, operator_number),
      account => copy account.name,
    )
  }

  auth.by_hash_with_id(request.bearer(), find_account, account => copy account.name)
}

fn find_account(take hash: [u8; 32]) -> auth.LookupResult<Account> {
  owner = access.token_owner(hash) else return :unknown
  :found(Account { name: owner.name, token_hash: hash }, owner.kind.number())
}

// Fails unless the token that the person signed in with is still theirs. It then can't be removed
// or replaced until this transaction ends.
pub fn hold_token(edit tx: Tx, person: Person) {
  owner = access.owner_to_hold(person.token_hash)
  if tx.one<Text>("select name from {owner} for share") is none {
    fail error.new(401, "that token has been removed or replaced")
  }
}

// Those who have approved the request can't have their tokens replaced until this transaction ends.
// A replacement takes no turn, so call this before counting their approvals.
pub fn hold_tokens_of_givers(edit tx: Tx, approver: Approver, request_id: Int) {
  _ = tx.all<Text>("select name from {access.givers_to_hold(approver, request_id)} for share")
}
