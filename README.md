# Walk-in counter queue

An HTTP service that blends walk-in customers with appointment holders, tells clerks whom to call,
and estimates waits by playing the queue forward.
