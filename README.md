# Knitting Chart Writer

A web page, written in Stet, that turns written knitting rows into a symbol chart. See SPEC.md.
