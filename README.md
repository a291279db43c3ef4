# New Client Conflict Interview

An HTTP service that checks a law firm's prospective clients for conflicts. SPEC.md describes it.
