@import "stet/look";

@palette { color: #4353c9; gray: cool }

:root {
  --source: #e5384f;
  --detector: #2277e8;
  --channel: #8cf0cf;
}

.app { display: flex; flex-direction: column; height: 100dvh }
.designer { flex: 1; display: grid; min-height: 0 }
