import ./attributes { Attributes }

// Reads attributes such as "region=eu version=v2".
pub fn tags(text: Str) -> Attributes {
  Attributes.of(text.words().map(word => {
    (name, value) = word.cut('=')
    (copy name, copy (value else ""))
  }))
}
