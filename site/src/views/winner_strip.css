.winners { width: 100%; height: 0.6rem; margin-bottom: 0.3rem }
