// A pair of link endpoints that replace byte runs already carried with short references.

pub module
