# Payee Prenote Gatekeeper

An HTTP service on Postgres that holds each new payee until its zero-value test entry has had time to bounce. SPEC.md describes it, and NOTES.md has its rules.
