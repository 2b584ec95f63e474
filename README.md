# Paper reviewer assignment

An HTTP service on Postgres that assigns three reviewers to each of a workshop's papers. SPEC.md describes it.
