# Find the Hidden Constellation

Makes star-field searches: small patterns, turned and resized, hidden among near misses. SPEC.md has the brief, and NOTES.md the rules.
