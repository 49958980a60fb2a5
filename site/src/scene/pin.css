.pin { position: absolute; display: grid; place-content: center; width: 0; height: 0; }
