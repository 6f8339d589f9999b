// Who may do what. So far, everyone who is signed in may ask a question and read them all.
