// Why a well-formed request was refused. The client gets the case's name and its message.
pub table Refusal | message: Str {
  name_taken      | "that name is already in use"
  too_many_parts  | "the catalog is full"
}
