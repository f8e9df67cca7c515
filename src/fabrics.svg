<defs>
<clipPath id="top"><rect x="-50" y="-50" width="100" height="50"/></clipPath>
<clipPath id="bottom"><rect x="-50" y="0" width="100" height="50"/></clipPath>
<path id="fabric" d="M0-50L50 0L0 50L-50 0Z"/>
<path id="stitches" d="M0-45.5L45.5 0L0 45.5L-45.5 0Z" fill="none" stroke-width="0.7" stroke-dasharray="2.2 1.82"/>
<g id="heart" stroke-linejoin="round">
<use href="#fabric" fill="#f9cdd2"/><use href="#stitches" stroke="#cf6672"/>
<path d="M0 31C-9 21-26 9-26-6C-26-22-6-24 0-11C6-24 26-22 26-6C26 9 9 21 0 31Z" fill="#cc2f44" stroke="#841a2a" stroke-width="1.2"/>
<path d="M0 24.5C-8 16.5-21.5 6-21.5-6C-21.5-17-6-19.5 0-3C6-19.5 21.5-17 21.5-6C21.5 6 8 16.5 0 24.5Z" fill="none" stroke="#fff" stroke-width="1" stroke-dasharray="2.4 2"/>
</g>
<g id="house" stroke-linejoin="round">
<use href="#fabric" fill="#ecd9bf"/><use href="#stitches" stroke="#a97f4f"/>
<g stroke="#5e3216" stroke-width="1.2">
<path d="M-19-7H19V21H-19Z" fill="#dd8440"/>
<path d="M9-28H14V-14H9Z" fill="#dd8440"/>
<path d="M-28-6L0-32L28-6Z" fill="#8a4a22"/>
<circle cy="-16" r="4.5" fill="#fff8e6"/>
<path d="M-4.5 21V9A4.5 4.5 0 0 1 4.5 9V21Z" fill="#8a4a22"/>
<path d="M-15.5 4H-8V12H-15.5ZM8 4H15.5V12H8Z" fill="#fff8e6"/>
</g>
</g>
<g id="tree" stroke-linejoin="round">
<use href="#fabric" fill="#cfe7c2"/><use href="#stitches" stroke="#62a05c"/>
<path d="M-4.5 15H4.5V33H-4.5Z" fill="#7a4b28" stroke="#4a2c15" stroke-width="1.2"/>
<path d="M0-37L13-20H7L20-4H12L25 16H-25L-12-4H-20L-7-20H-13Z" fill="#2f8a4c" stroke="#17512b" stroke-width="1.2"/>
<path d="M0-28V12M-4-22L0-26L4-22M-8-8L0-15L8-8M-12 12L0 2L12 12" fill="none" stroke="#fff" stroke-width="1" stroke-dasharray="2.4 2"/>
</g>
<g id="star" stroke-linejoin="round">
<use href="#fabric" fill="#fdf2b3"/><use href="#stitches" stroke="#c9a22c"/>
<path d="M0-33L8.5-14L29-11.5L13.7 2.5L18 23L0 12.5L-18 23L-13.7 2.5L-29-11.5L-8.5-14Z" fill="#f5b81c" stroke="#8c6200" stroke-width="1.2"/>
<path d="M0-2V-33L8.5-14ZM0-2L29-11.5L13.7 2.5ZM0-2L18 23L0 12.5ZM0-2L-18 23L-13.7 2.5ZM0-2L-29-11.5L-8.5-14Z" fill="#dc9008" stroke="#8c6200" stroke-width="0.6"/>
</g>
<g id="tulip" stroke-linejoin="round">
<use href="#fabric" fill="#e1d1f1"/><use href="#stitches" stroke="#9470bd"/>
<g stroke="#3f1f66" stroke-width="1.2">
<path d="M-1.5 4H1.5V35H-1.5Z" fill="#6f9f6a"/>
<path d="M0 32C-13 29-21 19-24 8C-11 10-3 19 0 32ZM0 32C13 29 21 19 24 8C11 10 3 19 0 32Z" fill="#6f9f6a"/>
<path d="M0-32C14-22 12-4 0 6C-12-4-14-22 0-32Z" fill="#b287dd"/>
<path d="M17-23C22-6 15 7 0 7C-6-6 4-19 17-23Z" fill="#9459cc"/>
<path d="M-17-23C-22-6-15 7 0 7C8-4-3-19-17-23Z" fill="#7a3db8"/>
</g>
</g>
<g id="boat" stroke-linejoin="round">
<use href="#fabric" fill="#c6e1f5"/><use href="#stitches" stroke="#5590c2"/>
<g stroke="#14335c" stroke-width="1.2">
<path d="M0-36V8" fill="none" stroke-width="1.8"/>
<path d="M3-31C14-21 22-9 25 3H3Z" fill="#fff"/>
<path d="M-3-25L-24 3H-3Z" fill="#3f86cf"/>
<path d="M-30 7H30L18 20H-18Z" fill="#22508f"/>
</g>
<path d="M-15 25q2.5 3 5 0q2.5-3 5 0q2.5 3 5 0q2.5-3 5 0q2.5 3 5 0q2.5-3 5 0" fill="none" stroke="#22508f" stroke-width="1.4"/>
<g fill="#fff"><circle cx="-10" cy="13.5" r="2"/><circle cy="13.5" r="2"/><circle cx="10" cy="13.5" r="2"/></g>
</g>
<g id="trim">
<path d="M-50-50L50 50M50-50L-50 50" stroke="#fffaf0" stroke-width="1.4"/>
<circle r="4.5" fill="#fffaf0" stroke="#8a7a68" stroke-width="0.6"/>
<g fill="#8a7a68"><circle cx="-1.3" cy="-1.3" r="0.7"/><circle cx="1.3" cy="-1.3" r="0.7"/><circle cx="1.3" cy="1.3" r="0.7"/><circle cx="-1.3" cy="1.3" r="0.7"/></g>
<rect x="-50" y="-50" width="100" height="100" fill="none" stroke="#4a3f35"/>
</g>
</defs>
