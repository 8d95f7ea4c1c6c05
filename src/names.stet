// The name of a person, a department, a program or a license server. Names are compared exactly.
pub type Name = Text where 1 <= it.size <= 200
