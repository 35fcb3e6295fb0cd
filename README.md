# escapement

Reads a log of a mechanical watch's beats. SPEC.md says what it's for.
