<svg xmlns="http://www.w3.org/2000/svg" viewBox="-16 -16 32 32"><path d="M0-15 13-7.5v15L0 15-13 7.5v-15Z" fill="#56616d"/><path d="M0 0 6-10" stroke="#ffb52e" stroke-width="4" stroke-linecap="round"/></svg>
