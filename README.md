# Paying to Pass the Queue

An HTTP service that reorders the ships waiting for a channel by their sealed costs of delay.
SPEC.md describes it, and NOTES.md has its rules.
