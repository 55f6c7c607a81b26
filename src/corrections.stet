// Edits that would erase an ingredient of packages that were already made. The service can't tell a
// correction from a new recipe, so staff have to say which it is.
import error
import server/http

// The flag is text, since a Bool would take "on" and "1" for true.
pub data Intent { correction: Text? = none }
pub Intent is http.Query

pub fn Intent.is_correction(self) -> Bool { @correction is some(flag) and flag == "true" }

// Fails with 409 unless the edit was sent as a correction.
pub fn Intent.require_correction(self) {
  if @is_correction() { return }
  fail error.conflict(
    "Record a new recipe as a new period, with a new ingredient if needed. If the record was wrong, send ?correction=true.",
    code: "rewrites_history",
  )
}
