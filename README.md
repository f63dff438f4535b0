# reading-path

Picks and orders sections from several textbooks to reach the ideas that you need.
