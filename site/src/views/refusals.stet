// Tells the curator of a refused figure that a sheet lets go. A sheet says why only while the cell
// is open, and drops the edit if she goes to another cell or tab.
import fields
import unicode
import extra/data_table/grid
import widgets/toasts

data Refusal { row_id: Text, field: Text, message: Text }

// What's wrong with the text in the cell that's open.
var pending: Refusal? = none

// Call this when that cell's edit is dropped.
pub fn report() {
  if @pending is some(refusal) { toasts.show(refusal.message, kind: :error, duration: 15s) }
  @pending = none
}

// Goes beside a sheet, and draws nothing. `name_of` begins a sentence about one field of a row.
pub view Watch<T: fields.Fields + Owned + Copy>(
  cursor: grid.cursor<T>,
  name_of: fn(T, Str) -> Text,
) {
  task follow_edit {
    restart on cursor.editing?.row_id, cursor.editing?.column.field, cursor.editing?.text

    editing = cursor.editing else {
      // The sheet keeps Escape to itself, but has news of every other edit that it drops.
      if cursor.news.is_empty() { @pending = none }
      return report()
    }

    (row_id, field) = (editing.row_id, editing.column.field)
    if @pending?.row_id != row_id or @pending?.field != field { report() }
    @pending = problem(editing, editing.text).map(why => Refusal {
      row_id,
      field,
      message: "{name_of(editing.record, field)} wasn't saved. {why}",
    })
  }
}

// The row's type judges the text, as it does for the sheet, which may drop an edit as it judges it.
// The answer is a whole sentence.
fn problem<T: fields.Fields + Owned + Copy>(editing: grid.Editing<T>, text: Str) -> Text? {
  var typed = Map.of(fields.values(editing.record), it => (it.name, it.text))
  typed[editing.column.field] = text
  field = try fields.inspect<T>(typed).first_where(it => it.name == editing.column.field)
  error = try field.problem
  match error {
    :required => "This can't be blank."

    // It's too long for an Int, so it's told the column's range, as the largest Int would be.
    :unreadable if is_whole_number(text) => problem(editing, "{Int.max_value()}")
    :unreadable => "Enter a whole number."
    :breaks(_) => if "{error}".starts_with("must") { "This {error}." } else { "{error}" }
  }
}

fn is_whole_number(text: Str) -> Bool {
  typed = unicode.trim(text)
  digits = typed.strip_prefix("-") else typed.strip_prefix("+") else typed
  not digits.is_empty() and digits.bytes.all(it => it.is_digit())
}
