# safesteps
Finds an order of small changes from one valid configuration to another that keeps every rule true along the way.
