# Layered Surrender Charges

An HTTP service on Postgres that says what a withdrawal from a deferred annuity would cost.
