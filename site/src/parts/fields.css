.facade { --picture-size: 6rem; align-items: center; }
