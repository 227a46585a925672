input { border-radius: 2rem; background: #0c0a11; color: var(--cream); font: 1.1rem var(--font-heading) }

.shelf { display: grid; grid-template-columns: repeat(auto-fill, minmax(4.2rem, 1fr)); gap: 0.4rem }

.shelf button {
  display: grid;
  grid-template-columns: minmax(0, 1fr);
  justify-items: center;
  gap: 0;
  width: 100%;
  height: auto;
  padding: 0.2rem;
  border-radius: 0.6rem;
  font-size: 0.75rem;
}

.shelf button[aria-current="true"] { border-color: var(--gold); box-shadow: 0 0 0 1px var(--gold) }
.shelf canvas { width: 100%; max-width: 72px; aspect-ratio: 1 }
.shelf span { max-width: 100%; overflow: hidden; text-overflow: ellipsis; white-space: nowrap }

.notice { margin: 0; color: #ff9aa5; overflow-wrap: anywhere }
.notice p { margin: 0 0 0.3rem }
