# Ship Charter Chain Deadlines

An HTTP service on Postgres that follows a ship's chain of charters, to find the last safe day to
file a claim and who is left holding its cost.
