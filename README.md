# Gang Run Sheet Planner

An HTTP service on Postgres that combines print jobs on shared press sheets, and finds a run length
that suits every order.
