// Scores an amateur radio contest's log, and says what each announced station would add to it.
