# blockfloat
Packs a software radio's 16-bit I/Q samples into frames of a fixed size. SPEC.md says what it's for.
