# unused
Deals numbers from enormous ranges in uniformly random order, without repeats.
