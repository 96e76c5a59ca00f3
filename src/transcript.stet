// Lets a claim say exactly what a function sends. A proof can't see the calls of a callback, so the
// callback takes a Line, and the only way to make one is to put its text in a Transcript.

pub type Line { pub readonly text: Str }

// All that has been sent. Only proofs keep it, so it takes no memory.
pub unique type Transcript { pub readonly bytes: ProofOnly<List<u8>> }

pub fn Transcript.new() -> Transcript {
  claim result.bytes.is_empty()

  Transcript { bytes: proof_only([]) }
}

pub fn Transcript.emit<E>(edit self, text: Str, send: fn(Line) fails E) {
  claim if succeeds { @bytes == old @bytes + text.bytes }

  send(Line { text })
  @bytes = proof_only(@bytes + text.bytes)
}
