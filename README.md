# contest

A library for C logging programs that scores an amateur radio contest. SPEC.md describes it.
