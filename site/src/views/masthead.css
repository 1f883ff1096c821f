header { display: flex; flex-wrap: wrap; align-items: center; gap: 10px 12px; padding-block: 16px 6px }
hgroup { display: block; flex: 1 1 16rem }
h1 { margin: 0; font-size: 1.25rem; line-height: 1.25; letter-spacing: -0.02em }
p { margin: 0; max-width: none }
.commands { display: flex; flex-wrap: wrap; gap: 6px }

.logo { display: flex; gap: 2px; width: 38px; height: 38px; overflow: hidden; border-radius: 50%; rotate: 35deg }
.logo i { flex: 1 }

@media (width < 560px) {
  .commands { flex: 1 1 100%; justify-content: space-between; gap: 2px }
  .label { position: absolute; width: 1px; height: 1px; overflow: hidden; clip-path: inset(50%) }
}
