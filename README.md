# Privileges Earned by Topic

An HTTP service for a Chinese question and answer community, in which members earn the right to
edit, close or reopen questions in the subjects where their answers are valued.
