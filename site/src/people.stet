// Everyone in the school. A shadow keeps the outline of the person that it started with.
pub table Person | title: Str {
  ada            | "Ada"
  ben            | "Ben"
  cleo           | "Cleo"
  dev            | "Dev"
  elif           | "Elif"
  finn           | "Finn"
  gus            | "Gus"
  hana           | "Hana"
  ms_owl         | "Ms Owl"
}
