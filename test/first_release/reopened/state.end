
3462229654 140144 428 2 5439
