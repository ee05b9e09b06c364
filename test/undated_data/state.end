
600280402 3025 10 2 2483
