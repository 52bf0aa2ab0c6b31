// Lets other tests name an account without a caller.
pub fn holder(member_id: Str, name: Str) -> Holder {
  Holder { account: Account { member_id }, name }
}
