// Tells where a sentence runs on past a tracked break, a <br> or the end of a long line.
