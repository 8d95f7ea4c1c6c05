part of planning

proof fn ranks_are_transitive(a: (Int, Int, [Size]), b: (Int, Int, [Size]), c: (Int, Int, [Size])) {
  claim if a < b and b <= c { a <= c }
}
