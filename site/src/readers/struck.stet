// Finds the words that are struck through by formatting, and not by a tracked deletion.
