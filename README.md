# Pour Truck Sequence Dispatcher
A TCP server that sequences concrete trucks at pumps. SPEC.md says what it's for.
