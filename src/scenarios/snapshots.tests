// What earlier builds saved in data/state_machine.1 when they were stopped with SIGTERM, in
// base 64. Each is named for the feature that came next after its build.

// After SUMMON A B C D E F G H, DRAW lee 5, EXCUSE lee D and CLOSE lee.
pub const before_late_service: Str = """
  CgoKCgoKCgoKCgoKCgoKCgoKCgoKCgoKCgoKCgoKCgoKCgoKCgoKCgoKCgoKCjM0MjY2NTAwMjMgIzIgMzI1Cgoy
  MDYxNzQ2MTgxIDAgU4MAbkSXXuikApYx69lggr0wGDcZWVHBU5VoQUFBQkFDQURBRUFGQUdBSGVBR0FDQUJBREFG
  gr0wGDcZWVHCmFxDbGVlBWCCvTAYNxlZUcKvZUNsZWVhQURggr0wGDcZWVHB6BxDbGVlEoNTE2Gj6exiQ2xlZYIQ
  FZYxAGVBR0FDQUJBREFGcEFBgs7WKvrgwCbpQUKCztYq+uDAJulBQ4LO1ir64MAm6UFEgs7WKvrgwCbpQUWCztYq
  +uDAJulBRoLO1ir64MAm6UFHgs7WKvrgwCbpQUiCztYq+uDAJulGc3ByaW5nCgoyMTg0MjEzNDk2IDEgCg==
  """

// After SUMMON A B C D E F G H, DRAW lee 3, DRAW cho 2, EXCUSE lee C and CLOSE cho.
pub const before_trials: Str = """
  CgoKCgoKCgoKCgoKCgoKCgoKCgoKCgoKCgoKCgoKCgoKCgoKCgoKCgoKCgoKCjE2NjkyMDExNjcgIzIgMzc0Cgox
  MDA5MjEyODgzIDAgU4QAAABuRJde6AKlApYx69lggr0wGDcZWVHBU5VoQUFBQkFDQURBRUFGQUdBSGNBR0FDQUKC
  vTAYNxlZUcKYXENsZWUDYkFFQUGCvTAYNxlZUcKYXENjaG8CYIK9MBg3GVlRwq9lQ2xlZWFBQ2CCvTAYNxlZUcHo
  HENjaG8Tg1MTYaPp7GRDbGVlgxAVljH6sgFjQUdBQ0FCYENjaG+DEBWWMfqyAGJBRUFBYkFBQUVwQUGCztYq+uDA
  JulBQoLO1ir64MHqPENsZWVBQ4LO1ir64MAm6UFEgs7WKvrgwCbpQUWCztYq+uDAJulBRoLO1ir64MAm6UFHgs7W
  Kvrgweo8Q2xlZUFIgs7WKvrgwCbpRnNwcmluZwoKMjE4NDIxMzQ5NiAxIAo=
  """

// After SUMMON A B C D E F G H, DRAW lee 3 and EXCUSE lee G C.
pub const before_reseating: Str = """
  CgoKCgoKCgoKCgoKCgoKCgoKCgoKCgoKCgoKCgoKCgoKCgoKCgoKCgoKCgoKCjMwNDY4MjYyMjIgIzIgMzE5Cgox
  NTMwMjA2MjQ1IDAgU4QAAABuRJde6AKjApYx69lggr0wGDcZWVHBU5VoQUFBQkFDQURBRUFGQUdBSGNBR0FDQUKC
  vTAYNxlZUcKYXENsZWUDYIK9MBg3GVlRwq9lQ2xlZWJBR0FDEISEEVMTYaPp7ABiQ2xlZYQQFZYxuX76sgFjQUdB
  Q0FC4GBwQUGCztYq+uDAJulBQoLO1ir64MHqPENsZWVBQ4LO1ir64MAm6UFEgs7WKvrgwCbpQUWCztYq+uDAJulB
  RoLO1ir64MAm6UFHgs7WKvrgwCbpQUiCztYq+uDAJulGc3ByaW5nCgoyMTg0MjEzNDk2IDEgCg==
  """

// After SUMMON A B C D E F G H, DRAW lee 3, SERVE lee G, and SUMMON I joined to SUMMON J.
pub const before_carriage_return: Str = """
  CgoKCgoKCgoKCgoKCgoKCgoKCgoKCgoKCgoKCgoKCgoKCgoKCgoKCgoKCgoKCjI3Mjg3MjY1NTQgIzIgMzgyCgoz
  NDg0MDM0NTcgMCBThAAAAG5El17oAqQCljHr2WCCvTAYNxlZUcFTlWhBQUFCQUNBREFFQUZBR0FIY0FHQUNBQoK9
  MBg3GVlRwphcQ2xlZQNggr0wGDcZWVHC+ThDbGVlYUFHYIK9MBg3GVlRwVOVY0FJRlNVTU1PTkFKE4SEEVMTYaPp
  7ABiQ2xlZYQQFZYxuX76sgFjQUdBQ0FC4GB2QUGCztYq+uDAJulBQoLO1ir64MHqPENsZWVBQ4LO1ir64MHqPENs
  ZWVBRILO1ir64MAm6UFFgs7WKvrgwCbpQUaCztYq+uDAJulBR4LO1ir64MA8B0FIgs7WKvrgwCbpQUmCztYq+uDA
  JulGU1VNTU9Ogs7WKvrgwCbpQUqCztYq+uDAJulGc3ByaW5nCgoyMTg0MjEzNDk2IDEgCg==
  """
