.alley { display: block; width: 100%; border-radius: 14px; box-shadow: 0 18px 50px #0008; }
