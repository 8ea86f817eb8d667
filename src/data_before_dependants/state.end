
547269467 6599 12 2 4370
