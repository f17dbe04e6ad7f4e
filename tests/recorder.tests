// Records the calls that the package makes to its user's functions, and can make one of them fail.

// A candidate is its own index, and the state lists the picks.
pub type Call = cost(Size) | gain(List<Size>, Size) | add(List<Size>, Size) | is_enough(List<Size>)
pub data Broken { call_number: Size }

// This is a port because the closures of one call can't all edit the same variable.
pub port Recorder {
  record(call: Call) fails Broken
}

// It fails the call whose number is `breaks_at`.
pub data CallLog { breaks_at: Size?, calls: List<Call> = [] }

pub CallLog is Recorder {
  fn record(edit self, call: Call) fails Broken {
    call_number = @calls.size
    @calls.push(call)
    if @breaks_at == call_number { fail Broken { call_number } }
  }
}
