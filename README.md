# Earlier Inventions Search Contest

An HTTP service that pools searchers' sealed finds against a patent claim, and divides a reward by
what each document adds to the evidence.
