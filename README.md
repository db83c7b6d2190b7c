# Korean Voice Recording Prompter

An HTTP service that chooses a performer's next line to record, so that a voice library gains its
missing sound transitions in few takes.
