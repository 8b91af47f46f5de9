# faultsim
Runs communicating state machines in virtual time, to find the schedules that break them.
