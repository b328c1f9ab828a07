// People and roles are known by their names, which never change, so old records stay readable.

const name_letters = ascii_set("abcdefghijklmnopqrstuvwxyz0123456789._-")

// Lower-case ASCII only, so that one name can't pass for another in an approver's queue.
pub type Name = Text
  where is_name(it), "must be 1 to 64 of a-z, 0-9, '.', '_' and '-', and begin with a letter"

fn is_name(text: Str) -> Bool {
  1 <= text.size <= 64 and text[0].is_letter() and text.bytes.all(byte => name_letters.has(byte))
}

expect is_name("ann") and is_name("db-admin.eu_1")
expect not is_name(each("", "Ann", "..", "ann ", "a:b", "änn"))
