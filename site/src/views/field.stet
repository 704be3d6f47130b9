// A labeled field that can stand beside others. A form puts its message after the label, so without
// the wrapper that would take the next field's place in the row.
pub view Field(label: Str, children: view()) {
  <div><label>{label} children()</label></div>
}
