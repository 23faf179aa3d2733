# pixelbox

A sandbox for thumbnail plug-ins, as a Stet package. SPEC.md says what it's for, and NOTES.md lists its rules.
