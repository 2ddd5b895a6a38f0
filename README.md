# We Beat Who Beat You

An HTTP service, on Postgres, that seeds a softball league's playoffs by chains of victories.
