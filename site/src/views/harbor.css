svg { display: block; width: 100%; }

.dawn {
  --sky-top: #7f8fc9;
  --sky-middle: #f3b9b0;
  --sky-low: #ffe2ac;
  --cloud: #ffe9e0a0;
  --sea: #4c84a6;
  --deep: #24496e;
  --window: #f6c667;
  --sun-drop: 130px;
  --darkness: 0;
}

.noon {
  --sky-top: #62b3e4;
  --sky-middle: #b3e0f3;
  --sky-low: #e9f7f7;
  --cloud: #ffffffc0;
  --sea: #2b97b4;
  --deep: #145c80;
  --window: #4b8db3;
  --sun-drop: 0px;
  --darkness: 0;
}

.night {
  --sky-top: #0c1532;
  --sky-middle: #1f2f5e;
  --sky-low: #4a5488;
  --cloud: #8f9bd022;
  --sea: #1d3c63;
  --deep: #0b1b36;
  --window: #ffcf5c;
  --sun-drop: 240px;
  --darkness: 1;
}

/* A gale grays each hour's sky, veils the sun and hurries the waves. */
.gale { --storm-cloud: #2b3140d8; --cloud: #454d5ea0; --sunshine: 0.25; --wave-time: 0.4s; }
.gale.dawn { --sky-top: #474b6b; --sky-middle: #8a7786; --sky-low: #c9a48b; --sea: #446880; }
.gale.noon { --sky-top: #4c5a69; --sky-middle: #7f8f9b; --sky-low: #b5c1c2; --sea: #37798a; }

.gale.night {
  --sky-top: #0b0f1c;
  --sky-middle: #232a3d;
  --sky-low: #464d66;
  --storm-cloud: #3a4256d8;
}
