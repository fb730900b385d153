# Copper cable cutover sheets

An HTTP service that checks a batch of telephone cable splices by tracing every line from exchange to house, and then records only the work that's reported done.
