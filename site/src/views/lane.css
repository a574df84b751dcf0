.lane { position: relative; display: flex; flex-direction: column; padding: 3px 0; }
