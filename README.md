# Does the Survey Close

A stateless UDP server that checks a survey traverse.
