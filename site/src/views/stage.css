canvas { display: block; width: 100%; height: auto; aspect-ratio: 3 / 2; border-radius: 0.75rem; }
